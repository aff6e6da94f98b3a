// Predicts how a delay spreads through a railway.
