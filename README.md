# oneway
Splits measurements into two descriptions, each useful alone and sharper together, for a link where
nothing can be requested again.
