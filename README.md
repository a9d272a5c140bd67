# Changes Awaiting a Second Officer

An HTTP service for a district pension office, where each change to the records waits for a second
officer's approval. It keeps its data in Postgres.
