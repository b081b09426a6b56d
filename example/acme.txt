SERVICES AGREEMENT

1. DEFINITIONS
"Services" means the work in Schedule A.

2. FEES AND PAYMENT
Invoices are due in 30 days.

3. LIMITATION OF LIABILITY
Neither party owes more than one year's fees.

4. GOVERNING LAW
The laws of New York apply.
