# Borrowed Test Evidence

An HTTP service on Postgres that follows device variants back through their design changes, to decide which earlier test reports still apply and what needs retesting.
