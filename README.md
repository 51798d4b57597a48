# Titration Endpoint Finder

An HTTP service that finds the equivalence points on uploaded pH titration curves.
