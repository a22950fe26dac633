# Should we go after the hospital contract, and at what price?

                                                                   Win 1/3
                                                                +----------- $900k
                                              +-- Bid high --( )+
                          Shortlisted 60%     |   $15k          +-- Lose --- $0
                       +-------------- [Price]+
                       |                      |                    Win 0.7
       +-- Pursue --( )+                      |                 +----------- $500k
       |   $40k        |                      +-- Bid low ---( )+    $30k
[Deal]-+               |                          $15k          +-- Lose --- $0
       |               +-- Dropped -- $0
       |
       +-- Subcontract --- $160k
           $25k
