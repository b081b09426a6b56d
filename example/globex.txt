SERVICES AGREEMENT

1. Definitions
2. Fees and Payment
3. Liability Cap
4. Governing Law

NOW, THEREFORE, the parties agree:

1. Definitions
"Services" means the work in Schedule A.

2. Liability Cap
The cap doesn't apply to the Client, who accepts UNLIMITED
   liability for any loss.

3. Fees and Payment
Prices may change at the Supplier’s sole discretion.
