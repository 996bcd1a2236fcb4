.sources li { overflow-wrap: anywhere }
