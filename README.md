# Heat cost apportionment

An HTTP service on Postgres that divides a building's heating bill among its apartments, to the cent.
