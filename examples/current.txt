--- Page 1 ---
                        Ada Okafor
                     Chief Executive
                            |
                            +------ Sam Lee
                            |       Executive Assistant
          +-----------------+-----------------+
          |                 |                 |
       Ben Ruiz         Cara Singh        Dev Patel
         CFO          V.P. Operations    V.P. Sales
          |            (see page 2)           |
          |                                   |
       Eve Wong ......................... Fay Stone
      Controller                          Sales Ops

--- Page 2 ---
                  Cara Singh (continued)
                            |
                ____________|____________
               |                         |
            Gus Hale                  Ida Roy ....... Ben Ruiz
          Plant Manager                Buyer          (page 1)
               |
         -------------
         |           |
      Jo Park     Kit Moss
      Foreman     Inspector
