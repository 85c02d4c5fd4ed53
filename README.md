# Last Sale Eligibility

Listens to a tape of trades, and keeps each instrument's last price, high, low and volume.
