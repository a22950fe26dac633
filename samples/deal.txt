                             30%
                         +-- Win ---- $500,000
       +-- Pursue ---( )-+
       |   $20,000       +-- Lose --- $0
[Deal]-+
       +-- Walk away ---------------- $0
