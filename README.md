# partways
Compares two polylines in travel order, and carries distances along one over to the other.
