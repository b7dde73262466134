# Portfolio Links That Last

Remembers every address a photograph has been published under, and writes redirects as galleries are renamed, divided or retired.
