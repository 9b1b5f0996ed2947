FAILED: no sequential order explains these calls on thread 0's signals.

   began  ended  thread  call                    answer
   1      3      1       post 31                 done
   2      5      0       deliver                 31
   4      7      1       post 31                 done
   6      9      0       post 31                 done
   8      11     1       post 30                 done
   10     13     0       deliver                 30
   12     15     1       post 30                 done
   14     17     0       post 31                 done
   16     18     1       post 29                 done
   19     21     0       deliver                 29
   20     22     1       post 29                 done
   23     27     0       post 31                 done
   24     25     1       post 28                 done
   26     29     1       post 28                 done
   28     31     0       deliver                 28
   30     33     1       post 27                 done
   32     34     0       post 31                 done
   35     37     1       post 27                 done
   36     39     0       deliver                 27
   38     41     1       post 26                 done
   40     43     0       post 31                 done
   42     45     1       post 26                 done
   44     47     0       deliver                 26
   46     49     1       post 25                 done
   48     51     0       post 31                 done
   50     53     1       post 25                 done
   52     55     0       deliver                 25
   54     57     1       post 24                 done
   56     59     0       post 31                 done
   58     61     1       post 24                 done
   60     63     0       deliver                 24
   62     65     1       post 23                 done
   64     67     0       post 31                 done
   66     69     1       post 23                 done
   68     71     0       deliver                 23
   70     73     1       post 22                 done
   72     75     0       post 31                 done
   74     77     1       post 22                 done
   76     79     0       deliver                 22
   78     81     1       post 21                 done
   80     83     0       post 31                 done
   82     84     1       post 21                 done
   85     87     1       post 20                 done
   86     89     0       deliver                 20
   88     91     1       post 20                 done
   90     92     0       post 31                 done
   93     95     0       deliver                 20
   94     97     1       post 19                 done
   96     99     0       post 31                 done
   98     101    1       post 19                 done
   100    103    0       deliver                 19
   102    105    1       post 18                 done
   104    107    0       post 31                 done
   106    109    1       post 18                 done
   108    111    0       deliver                 18
   110    113    1       post 17                 done
   112    114    0       post 31                 done
   115    117    0       deliver                 17
   116    119    1       post 17                 done
   118    121    0       post 31                 done
   120    123    1       post 16                 done
   122    125    0       deliver                 16
   124    127    1       post 16                 done
   126    129    0       post 31                 done
   128    131    1       post 15                 done
   130    133    0       deliver                 15
   132    135    1       post 15                 done
   134    137    0       post 31                 done
   136    139    1       post 14                 done
   138    141    0       deliver                 14
   140    143    1       post 14                 done
   142    144    0       post 31                 done
   145    147    0       deliver                 14
   146    149    1       post 13                 done
   148    151    0       post 31                 done
   150    153    1       post 13                 done
   152    155    0       deliver                 13
   154    157    1       post 12                 done
   156    159    0       post 31                 done
   158    161    1       post 12                 done
   160    163    0       deliver                 12
   162    164    1       post 11                 done
   165    169    1       post 11                 done
   166    167    0       post 31                 done
   168    171    0       deliver                 11
   170    173    1       post 10                 done
   172    175    0       post 31                 done
   174    177    1       post 10                 done
   176    179    0       deliver                 10
   178    181    1       post 9                  done
   180    183    0       post 31                 done
   182    185    1       post 9                  done
   184    187    0       deliver                 9
   186    189    1       post 8                  done
   188    191    0       post 31                 done
   190    193    1       post 8                  done
   192    195    0       deliver                 8
   194    197    1       post 7                  done
   196    199    0       post 31                 done
   198    201    1       post 7                  done
   200    203    0       deliver                 7
   202    205    1       post 6                  done
   204    207    0       post 31                 done
   206    209    1       post 6                  done
   208    211    0       deliver                 6
   210    213    1       post 5                  done
   212    215    0       post 31                 done
   214    217    1       post 5                  done
   216    219    0       deliver                 5
   218    221    1       post 4                  done
   220    223    0       post 31                 done
   222    225    1       post 4                  done
   224    227    0       deliver                 4
   226    229    1       post 3                  done
   228    231    0       post 31                 done
   230    233    1       post 3                  done
   232    235    0       deliver                 3
   234    237    1       post 2                  done
   236    239    0       post 31                 done
   238    241    1       post 2                  done
   240    243    0       deliver                 2
   242    245    1       post 1                  done
   244    247    0       post 31                 done
   246    248    1       post 1                  done
   249    250    1       post 40 with payload 1  accepted
   251    252    1       post 40 with payload 2  accepted
   254    255    0       unblock {1-63}          done
   258    262    0       deliver                 1
   263    264    0       deliver                 15
   265    266    0       deliver                 16
   267    268    0       deliver                 17
   269    270    0       deliver                 21
   271    272    0       deliver                 29
   273    274    0       deliver                 30
   275    276    0       deliver                 31
>  277    278    0       deliver                 40 with payload 2 from thread 1

No order gets past the call that's marked with >. One order reaches it with
{40} pending, {} blocked and 2 of 2 queued,
and then it should deliver the sender's oldest: 40 with payload 1 from thread 1.

This plan repeats the run:
