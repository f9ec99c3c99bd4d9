utc,offset
2025-03-30 01:00,+02:00
2025-10-26 01:00,+01:00
2026-03-29 01:00,+02:00
2026-10-25 01:00,+01:00
2027-03-28 01:00,+02:00
2027-10-31 01:00,+01:00
2028-03-26 01:00,+02:00
2028-10-29 01:00,+01:00
2029-03-25 01:00,+02:00
2029-10-28 01:00,+01:00
2030-03-31 01:00,+02:00
2030-10-27 01:00,+01:00
2031-03-30 01:00,+02:00
2031-10-26 01:00,+01:00
