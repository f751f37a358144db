d%;θ£·ΉυτλΥ‡LX…kΰV*ίκ'z—δs“ί›