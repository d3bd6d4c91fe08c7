# Patent Citations That Count

An HTTP service that totals citations between families of patent filings, and ranks their influence
against others of the same age and field.
