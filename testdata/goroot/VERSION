go1.24.0
