.period { overflow-wrap: anywhere }
