# Shared Roof Closing Notices

A broker that warns the telescopes under a shared roof before it closes, and gathers clearance from those standing in its way.
