# Kiosk Update Waves
A TCP queue that releases content updates to museum kiosks in widening waves.
