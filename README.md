# Ringers in the Lunch League

An HTTP service for a company volleyball league, which keeps its data in Postgres.
