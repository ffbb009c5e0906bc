# Carousel Musical Chairs

A TCP server for the game in SPEC.md. Players connect with a plain line-by-line client.
