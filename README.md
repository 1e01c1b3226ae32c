# Geofence Crossing Broker

A TCP server that turns vehicle positions into entering and leaving notices.
