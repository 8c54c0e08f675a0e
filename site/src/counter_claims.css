.claiming-for { overflow-wrap: anywhere }
