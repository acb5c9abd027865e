                        Ada Okafor
                     Chief Executive
                            |
                            +------ Sam Lee
                            |       Executive Assistant
          +-----------------+-----------------+
          |                 |                 |
       Ben Ruiz         Cara Singh        Dev Patel
         CFO          V.P. Operations    V.P. Sales
          |                 |
     +----+-----+        Lou Diaz
     |          |      Site Director
  Eve Wong   Ida Roy        |
 Controller   Buyer      Gus Hale
                       Plant Manager
                            |
                      -------------
                      |           |
                   Jo Park     Kit Moss
                   Foreman     Inspector
