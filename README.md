# Heat Through Shared Walls

Divides a very well insulated building's heating bill. So far it goes by floor area and meters alone.
