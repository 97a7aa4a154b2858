.limit { display: inline-block; width: 4.5rem; margin-inline: 0.25rem; text-align: center; }
