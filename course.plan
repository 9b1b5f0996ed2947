# Few threads come first, so that the first history to fail is a short one.
threads 1 2 3 4 16 64
caps 0 1 2 8 100
seeds 1-100
