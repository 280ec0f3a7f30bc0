# Statement Reconciliation Desk

An HTTP service where bookkeepers match bank statement lines to invoices and fees, owners lock
finished months, and a locked match can be corrected only by a later reversal.
