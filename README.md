# Following the Coffee Roast
A full-screen terminal program that follows a bean temperature log.
