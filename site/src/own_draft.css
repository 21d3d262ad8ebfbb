span { overflow-wrap: anywhere }
