Alpha, last night. Response time (ms)
  0 -  50 | ######################## 482
 50 - 100 | ########### 217
100 - 250 | ######### 61
250 - 500 | # 14

And beta, where each # = 20 requests:
<25ms      ##########
25-100ms   ###############
100-200ms  ####
200ms-1s   #
