example.gov/portal/feed.Permit
  id
  issued
