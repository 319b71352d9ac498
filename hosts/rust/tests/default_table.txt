Purchasing power, where 100 covers the week. A * marks a rise in income.

week  prices published     Ana     Beto    Carla     Rosa  Ana gives up
   1  100.00    100.00  101.12   100.95   101.07   100.00
   2  100.00    100.00  101.12   100.95   101.07   100.00
   3  110.29    100.00   93.03    94.31    94.47    92.39  1 football
   4  124.77    100.00   85.93    85.21    85.84    83.02  2 football, 1 beef
   5  124.77    100.00   85.93    85.21    85.84    83.02  2 football, 1 beef
   6  124.77    124.77   85.93    85.21    85.84    83.02  2 football
   7  124.77    124.77   85.93    85.21    85.84    83.02  2 football, 1 beef
   8  127.99    124.77   84.71   104.43*   84.63    79.85  2 football
   9  127.99    124.77   84.71   104.43    84.63    79.85  2 football, 1 beef
  10  130.33    127.99   83.69   102.85    83.42    78.61  2 football, 1 beef
  11  130.33    127.99   83.69   102.85    83.42    78.61  2 football
  12  130.33    127.99   83.69   105.50*   83.42    78.61  2 football, 1 beef
  13  130.33    127.99  107.12*  105.50    99.76*   90.53*
  14  131.74    130.33  106.08   104.68    98.98    89.74
  15  131.74    130.33  106.08   104.68    98.98    89.74
  16  136.74    130.33  104.07   104.06*   96.74    84.45
  17  136.74    130.33   96.16    97.39    96.74    94.64*
  18  140.13    136.74   94.17    95.74    95.00    92.79
  19  140.13    136.74   94.17    95.74    95.00    92.79
  20  140.13    136.74   94.17   100.45*   95.00    92.79
  21  140.13    136.74   94.17   100.45    95.00    92.79  1 football
  22  140.13    140.13   94.17   100.45    95.00    92.79  1 football
  23  140.13    140.13   94.17   100.45    95.00    92.79  1 football
  24  140.13    140.13   94.17   102.94*   95.00    92.79  1 football
  25  140.13    140.13   94.17   102.94    95.00    92.79  1 football
  26  141.58    140.13  102.43*  102.08    91.25*   96.67*
  27  141.58    140.13  102.43   102.08    91.25    96.67
  28  145.53    140.13  100.65    99.84    89.40    94.43
  29  145.53    140.13  100.65    99.84    89.40    94.43
  30  145.53    145.53  100.65    99.84    89.40    94.43
  31  145.53    145.53  100.65    99.84    89.40    94.43
  32  147.70    145.53   99.92   102.74*   88.64    92.20
  33  147.70    145.53   99.92   102.74    88.64    92.20
  34  147.70    147.70   95.96    99.30    88.64    97.60*
  35  150.24    147.70   94.59    98.14    87.61    96.26  1 football
  36  150.24    147.70   94.59    99.60*   87.61    96.26  1 football
  37  150.24    147.70   94.59    99.60    87.61    96.26  1 football
  38  150.24    150.24   94.59    99.60    87.61    96.26  1 football
  39  150.24    150.24  101.41*   99.60    92.03*   99.94*
  40  152.05    150.24  100.84   100.58*   91.40    98.03
  41  152.05    150.24  100.84   100.58    91.40    98.03
  42  152.05    152.05  100.84   100.58    91.40    98.03
  43  152.05    152.05  100.84   100.58    91.40    98.03
  44  152.05    152.05  100.84   101.80*   91.40    98.03
  45  152.05    152.05  100.84   101.80    91.40    98.03
  46  152.05    152.05  100.84   101.80    91.40    98.03
  47  152.05    152.05  100.84   101.80    91.40    98.03
  48  152.05    152.05  100.84   101.80    91.40    98.03
  49  152.05    152.05  100.84   101.80    91.40    98.03
  50  152.05    152.05  100.84   101.80    91.40    98.03
  51  152.05    152.05   99.87   100.96    91.40    99.34*
  52  152.05    152.05  101.07*  100.96    89.84*   99.99*
