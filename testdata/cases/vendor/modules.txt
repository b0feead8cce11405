# cases/nested v1.0.0
## explicit
cases/nested
# example.com/zones v1.0.0
## explicit
example.com/zones
