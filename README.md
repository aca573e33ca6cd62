# Planned Outage Requests

A planning board for a made-up electric utility, written in Stet. SPEC.md has the brief.
