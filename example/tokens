# Each line is a name, a role and a token. Role 1 is a team, 2 a region's desk and 3 a checker.
# These tokens are only for trying the broker out.
eagles  1 example-token-eagles
lions   1 example-token-lions
hawks   1 example-token-hawks
ashanti 2 example-token-ashanti
volta   2 example-token-volta
esi     3 example-token-esi
