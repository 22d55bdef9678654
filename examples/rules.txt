# These rules only show the form. Enter the ones that your own authority gives you.
allow meat on meat
allow dairy on dairy
allow neutral on neutral
forbid meat on dairy
forbid dairy on meat
forbid neutral on dairy oven

allow neutral on meat oven
allow meat after neutral on meat oven

supervise any on any oven: first 5m
