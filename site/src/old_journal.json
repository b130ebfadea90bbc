{"surveys":[[2,{"looks":[2,9],"pole":8,"model":{"layers":[{"kind":"ground","level":8,"warmth":0},{"kind":"aloft","level":20,"warmth":-3}]}}],[300,{"looks":[2],"model":{"layers":[{"kind":"ground","level":8,"warmth":24},{"kind":"aloft","level":20,"warmth":0},{"kind":"aloft","level":32,"warmth":0}]},"verdict":{"guess":{"landmark":{"tower":"windmill","footing":"mesa","height":29},"distance":11},"truth":{"landmark":{"tower":"windmill","footing":"ship","height":32},"distance":11},"air_miss":26}}]],"latest":300}
