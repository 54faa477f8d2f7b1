# Audit feed with stand-ins

A broker that gives each outside reviewer a live audit feed, with its own consistent replacements
for account names, addresses and paths.
