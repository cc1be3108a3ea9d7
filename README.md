# Mold Tolerance Chains

A toolroom service that follows dimensions across a mold's plates and inserts, works out the possible
gap between two faces, and chooses a stocked shim to correct it. It's an HTTP API on Postgres.
