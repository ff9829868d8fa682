# Status updates per customer

An HTTP service that turns engineers' incident posts into a separate account for each customer.
