FAILED: no sequential order explains these calls on thread 0's signals.

   began  ended  thread  call                    answer
   1      3      2       post 31                 done
   2      6      0       deliver                 31
   4      9      1       post 31                 done
   5      8      2       post 30                 done
   7      12     0       deliver                 30
   10     22     2       post 29                 done
   11     14     1       post 30                 done
   13     16     0       deliver                 30
   15     18     1       post 29                 done
   17     20     0       deliver                 29
   19     24     1       post 28                 done
   21     28     0       deliver                 28
   23     26     2       post 28                 done
   25     34     1       post 27                 done
   27     30     2       post 27                 done
   29     32     0       deliver                 27
   31     37     2       post 26                 done
   33     36     0       deliver                 27
   35     40     1       post 26                 done
   38     46     0       deliver                 25
   39     42     2       post 25                 done
   41     44     1       post 25                 done
   43     48     2       post 24                 done
   45     52     1       post 24                 done
   47     50     0       deliver                 24
   49     58     2       post 23                 done
   51     54     0       deliver                 24
   53     56     1       post 23                 done
   55     60     0       deliver                 23
   57     64     1       post 22                 done
   59     62     2       post 22                 done
   61     70     0       deliver                 21
   63     66     2       post 21                 done
   65     68     1       post 21                 done
   67     71     2       post 20                 done
   69     74     1       post 20                 done
   72     76     0       deliver                 20
   73     78     2       post 19                 done
   75     80     1       post 19                 done
   77     82     0       deliver                 19
   79     84     2       post 18                 done
   81     86     1       post 18                 done
   83     88     0       deliver                 18
   85     94     2       post 17                 done
   87     90     1       post 17                 done
   89     92     0       deliver                 17
   91     98     1       post 16                 done
   93     96     0       deliver                 17
   95     100    2       post 16                 done
   97     104    0       deliver                 15
   99     102    1       post 15                 done
   101    106    2       post 15                 done
   103    108    1       post 14                 done
   105    110    0       deliver                 14
   107    114    2       post 14                 done
   109    112    1       post 13                 done
   111    118    0       deliver                 12
   113    116    1       post 12                 done
   115    120    2       post 13                 done
   117    128    1       post 11                 done
   119    122    0       deliver                 13
   121    124    2       post 12                 done
   123    126    0       deliver                 12
   125    132    2       post 11                 done
   127    130    0       deliver                 11
   129    138    1       post 10                 done
   131    134    0       deliver                 11
   133    136    2       post 10                 done
   135    140    0       deliver                 10
   137    142    2       post 9                  done
   139    144    1       post 9                  done
   141    146    0       deliver                 9
   143    150    2       post 8                  done
   145    148    1       post 8                  done
   147    154    0       deliver                 7
   149    152    1       post 7                  done
   151    156    2       post 7                  done
   153    160    1       post 6                  done
   155    158    0       deliver                 7
   157    164    2       post 6                  done
   159    162    0       deliver                 6
   161    166    1       post 5                  done
   163    168    0       deliver                 5
   165    170    2       post 5                  done
   167    172    1       post 4                  done
   169    174    0       deliver                 4
   171    177    2       post 4                  done
   173    175    1       post 3                  done
   176    179    1       post 2                  done
   178    181    2       post 3                  done
   180    183    1       post 1                  done
   182    184    2       post 2                  done
   185    186    2       post 1                  done
   187    188    2       post 63 with payload 9  accepted
   189    190    2       post 63 with payload 9  accepted
   191    196    0       unblock {1-63}          done
   202    206    0       deliver                 1
   207    208    0       deliver                 2
   209    210    0       deliver                 3
   211    212    0       deliver                 4
   213    214    0       deliver                 5
   215    216    0       deliver                 6
   217    218    0       deliver                 8
   219    220    0       deliver                 14
   221    222    0       deliver                 15
   223    224    0       deliver                 16
   225    226    0       deliver                 22
   227    228    0       deliver                 26
   229    230    0       deliver                 29
   231    232    0       deliver                 31
   233    234    0       deliver                 63 with payload 9 from thread 2
>  235    236    0       deliver                 nothing

No order gets past the call that's marked with >. One order reaches it with
{63} pending, {} blocked and 1 of 2 queued,
and then it should deliver signal 63.

This plan repeats the run:
