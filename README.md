# Sparse Updates With Carried Error

A Stet package that sends only the largest changes in a big vector, and carries the rest forward.
