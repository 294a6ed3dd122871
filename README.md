# Tomb Scan Detail Server

An HTTP service that stores a tomb's three-dimensional scan as nested blocks, and picks the most
useful ones for a viewpoint within a download budget.
