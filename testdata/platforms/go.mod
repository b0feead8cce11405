module platforms
