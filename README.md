# reconcile
A map with a wanted side and an observed side for every key, which keeps live lists of what still needs doing.
