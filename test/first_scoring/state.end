
881388653 9534 7 5 8538
