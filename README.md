# extremes

A Stet package that answers the highest and lowest value since any recent moment.
