# Corroborated Tally Wire
A TCP broker that passes on a polling station's tally only after independent observers agree, and tells the same audience if it's later disputed.

    stet build
    tmp/main --listen 127.0.0.1:7000 --election example/election.json --tokens example/tokens --data data
