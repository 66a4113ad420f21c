label,bass,middle,top
wo,200.0,251.98,299.66
de,180.0,214.06,269.7
,220.0,268.98,330.2
,200.0,266.97,307.02
li,160.0,,285.09
,190.0,239.38,301.61
