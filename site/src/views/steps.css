li { overflow-wrap: anywhere }
