# Container Stowage Rule Check

An HTTP service that checks a ship's container layout at every port of a voyage.
