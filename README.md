# Neighborhood Water Turns
A TCP console that divides a scarce tank of water into valve turns.

    stet build
    tmp/main --port 7000 --data data
