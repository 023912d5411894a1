# Star Frames to Nudges

A TCP server that turns a guide camera's frames into small telescope corrections.
