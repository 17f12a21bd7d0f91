# Calligraphy Correction Sheet

An HTTP service where apprentices and a master share a sheet of pen strokes.
