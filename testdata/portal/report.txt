example.gov/portal/feed.Permit
  approved    issued  Permit.Issued (feed/feed.go:13)
  approved    id      Permit.Record.ID (shared/shared.go:4)
  UNAPPROVED  note    Permit.Record.tracking.Note (shared/shared.go:9)
                        through embedded Record (feed/feed.go:10)
                        through embedded tracking (shared/shared.go:5)
  lost        Phone   Permit.Office.Phone (shared/shared.go:12)
                        cancels with Permit.Inspector.Phone (shared/shared.go:14)
  lost        Phone   Permit.Inspector.Phone (shared/shared.go:14)
                        cancels with Permit.Office.Phone (shared/shared.go:12)
  REVIEW      issued  Permit.Issued (feed/feed.go:13)
                        time.Time has the method (time.Time).MarshalJSON (time/time.go:LINE)
                        covers time/time.go, time/zoneinfo.go
                        to sign off: reviewed time.Time = STAMP

FAILED: 3 keys, 1 unapproved, 2 lost fields, 1 to review by hand
