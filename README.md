# Code Made Speakable

A TCP server that rewrites streaming source code as short phrases for a speech synthesizer.
