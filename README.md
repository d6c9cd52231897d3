# bitplanes

Separates a picture into single-bit layers, and finds regions that show signs of stretched color depth or of enlargement by repeated pixels.
