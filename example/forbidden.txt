# Wording that the firm never accepts.
- unlimited liability
- at the Supplier's sole discretion
