# Bench gold weight reconciler

An HTTP service on Postgres that tracks the gold issued to goldsmiths, and withholds more until
their earlier metal is accounted for.
