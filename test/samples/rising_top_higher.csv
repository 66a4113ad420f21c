bass,middle,top
,151.135,184.065
123.471,151.397,
,151.135,183.537
123.471,150.873,
,151.135,183.645
123.471,150.873,
,151.135,184.391
123.471,151.397,
,151.135,184.5
123.471,151.397,
,151.135,183.97
123.471,150.873,
,151.135,184.079
123.471,150.873,
,151.135,184.827
123.471,151.397,
,151.135,184.936
123.471,151.397,
,151.135,184.405
123.471,150.873,
,151.135,184.514
123.471,150.873,
,151.135,185.263
123.471,151.397,
,151.135,185.373
123.471,151.397,
,151.135,184.84
123.471,150.873,
,151.135,184.949
123.471,150.873,
,151.135,185.701
123.471,151.397,
,151.135,185.811
123.471,151.397,
,151.135,185.277
123.471,150.873,
,151.135,185.386
123.471,150.873,
,151.135,186.14
123.471,151.397,
,151.135,186.25
123.471,151.397,
,151.135,185.715
123.471,150.873,
,151.135,185.824
123.471,150.873,
,151.135,186.58
123.471,151.397,
