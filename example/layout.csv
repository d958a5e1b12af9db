zone,supply
tomatoes,north-loop
peppers,north-loop
cucumbers,north-loop
seedlings,south-loop
