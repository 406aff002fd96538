200 1000 1.468
3.178 3.444 3.476 3.473 3.468 0.916 0.127 -0.008 -0.026 -0.038 -0.039 -0.047
-0.053 -0.056 -0.056 -0.061 -0.076 -0.070 -0.069 -0.078 -0.081 -0.090 -0.088 -0.093
-0.101 -0.108 -0.111 -0.113 -0.111 -0.124 -0.123 -0.125 -0.131 -0.132 -0.136 -0.138
-0.150 -0.153 -0.155 -0.166 -0.164 -0.165 -0.169 -0.175 -0.181 -0.182 -0.184 -0.190
-0.194 -0.204 -0.201 -0.205 -0.205 -0.211 -0.218 -0.223 -0.226 -0.233 -0.235 -0.238
-0.248 -0.246 -0.249 -0.256 -0.257 -0.262 -0.271 -0.274 -0.274 -0.280 -0.288 -0.291
-0.291 -0.300 -0.298 -0.305 -0.308 -0.310 -0.327 -0.313 -0.326 -0.330 -0.338 -0.339
-0.346 -0.346 -0.352 -0.355 -0.357 -0.363 -0.370 -0.372 -0.373 -0.375 -0.387 -0.388
-0.395 -0.395 -0.399 -0.410 -0.410 -0.409 -0.411 -0.418 -0.422 -0.425 -0.435 -0.435
-0.438 -0.449 -0.444 -0.451 -0.459 -0.461 -0.464 -0.464 -0.478 -0.477 -0.484 -0.486
-0.491 -0.493 -0.501 -0.497 -0.501 -0.510 -0.516 -0.522 -0.519 -0.526 -0.536 -0.532
-0.537 -0.536 -0.548 -0.551 -0.557 -0.562 -0.560 -0.562 -0.568 -0.576 -0.577 -0.584
-0.582 -0.593 -0.596 -0.605 -0.602 -0.611 -0.614 -0.617 -0.622 -0.650 -0.676 -0.704
-0.737 -0.753 -0.761 -0.770 -0.776 -0.770 -0.782 -0.780 -0.785 -0.793 -0.798 -0.799
-0.803 -0.812 -0.817 -0.815 -0.822 -0.832 -0.833 -0.839 -0.839 -0.843 -0.842 -0.848
-0.854 -0.861 -0.862 -0.865 -0.873 -0.871 -0.876 -0.886 -0.893 -0.893 -0.899 -0.898
-0.903 -0.911 -0.914 -0.915 -0.922 -0.930 -0.927 -0.933 -0.938 -0.941 -0.940 -0.950
-0.953 -0.958 -0.963 -0.960 -0.973 -0.971 -0.975 -0.979 -0.987 -0.989 -0.992 -1.002
-1.005 -1.003 -1.013 -1.014 -1.013 -1.022 -1.027 -1.032 -1.036 -1.036 -1.049 -1.043
-1.050 -1.056 -1.054 -1.063 -1.069 -1.070 -1.076 -1.078 -1.082 -1.086 -1.091 -1.095
-1.099 -1.106 -1.111 -1.110 -1.114 -1.120 -1.130 -1.131 -1.135 -1.133 -1.145 -1.147
-1.152 -1.161 -1.151 -1.164 -1.166 -1.161 -1.168 -1.180 -1.179 -1.185 -1.187 -1.193
-1.198 -1.197 -1.200 -1.210 -1.216 -1.219 -1.220 -1.225 -1.233 -1.232 -1.237 -1.241
-1.245 -1.254 -1.251 -1.260 -1.261 -1.263 -1.273 -1.277 -1.282 -1.288 -1.286 -1.294
-1.295 -1.299 -1.305 -1.304 -1.311 -1.320 -1.324 -1.325 -1.323 -1.330 -1.337 -1.340
-1.347 -1.345 -1.347 -1.359 -1.359 -1.366 -1.366 -1.376 -1.378 -1.382 -1.386 -1.388
-1.395 -1.400 -1.400 -1.406 -1.409 -1.417 -1.420 3.051 3.282 3.296 3.292 3.278
-0.061 -1.534 -1.849 -1.897 -1.902 -1.912 -1.918 -1.922 -1.928 -1.929 -1.935 -1.935
-1.942 -1.952 -1.952 -1.952 -1.956 -1.956 -1.965 -1.968 -1.976 -1.978 -1.978 -1.984
-1.993 -1.992 -2.002 -2.002 -2.013 -2.005 -2.016 -2.020 -2.025 -2.031 -2.031 -2.037
-2.040 -2.045 -2.046 -2.056 -2.061 -2.057 -2.060 -2.070 -2.074 -2.084 -2.082 -2.081
-2.084 -2.097 -2.101 -2.098 -2.104 -2.112 -2.109 -2.113 -2.121 -2.130 -2.132 -2.133
-2.134 -2.136 -2.147 -2.149 -2.154 -2.156 -2.161 -2.167 -2.170 -2.171 -2.181 -2.183
-2.190 -2.196 -2.193 -2.202 -2.199 -2.210 -2.218 -2.214 -2.217 -2.221 -2.223 -2.228
-2.238 -2.243 -2.246 -2.247 -2.247 -2.257 -2.262 -2.261 -2.273 -2.272 -2.280 -2.285
-2.288 -2.296 -2.293 -2.303 -2.302 -2.304 -2.313 -2.321 -2.315 -2.326 -2.327 -2.329
-2.331 -2.340 -2.351 -2.345 -2.347 -2.358 -2.358 -2.365 -2.367 -2.372 -2.372 -2.383
-2.380 -2.387 -2.394 -2.392 -2.399 -2.400 -2.408 -2.413 -2.410 -2.417 -2.426 -2.429
-2.433 -2.440 -2.442 -2.448 -2.447 -2.450 -2.456 -2.461 -2.467 -2.466 -2.474 -2.479
-2.482 -2.483 -2.484 -2.497 -2.496 -2.501 -2.501 -2.509 -2.518 -2.511 -2.523 -2.527
-2.528 -2.532 -2.545 -2.540 -2.547 -2.549 -2.554 -2.552 -2.561 -2.564 -2.573 -2.572
-2.579 -2.582 -2.591 -2.595 -2.591 -2.598 -2.599 -2.614 -2.630 -2.697 -2.753 -2.820
3.380 3.630 3.661 3.658 3.652 -0.205 -2.554 -3.229 -3.341 -3.365 -3.367 -3.379
-3.378 -3.378 -3.385 -3.390 -3.392 -3.401 -3.400 -3.402 -3.410 -3.410 -3.413 -3.424
-3.426 -3.430 -3.433 -3.436 -3.440 -3.450 -3.453 -3.457 -3.461 -3.461 -3.468 -3.476
-3.475 -3.480 -3.477 -3.482 -3.490 -3.493 -3.500 -3.507 -3.507 -3.506 -3.517 -3.518
-3.524 -3.527 -3.531 -3.539 -3.538 -3.543 -3.548 -3.556 -3.559 -3.560 -3.560 -3.570
-3.572 -3.581 -3.580 -3.584 -3.586 -3.587 -3.604 -3.601 -3.605 -3.615 -3.615 -3.618
-3.628 -3.629 -3.625 -3.634 -3.635 -3.641 -3.646 -3.650 -3.657 -3.658 -3.663 -3.668
-3.667 -3.677 -3.676 -3.680 -3.691 -3.689 -3.697 -3.702 -3.700 -3.708 -3.709 -3.720
-3.716 -3.721 -3.724 -3.733 -3.731 -3.744 -3.744 -3.747 -3.750 -3.756 -3.758 -3.761
-3.764 -3.769 -3.780 -3.783 -3.781 -3.791 -3.791 -3.797 -3.800 -3.807 -3.810 -3.810
-3.820 -3.825 -3.825 -3.830 -3.831 -3.837 -3.843 -3.846 -3.852 -3.855 -3.858 -3.863
-3.871 -3.874 -3.871 -3.876 -3.884 -3.892 -3.890 -3.893 -3.903 -3.902 -3.910 -3.914
-3.917 -3.917 -3.927 -3.922 -3.931 -3.937 -3.936 -3.942 -3.947 -3.949 -3.961 -3.956
-3.965 -3.964 -3.973 -3.979 -3.984 -3.986 -3.990 -3.994 -3.998 -4.000 -4.012 -4.014
-4.020 -4.013 -4.023 -4.025 -4.031 -4.033 -4.043 -4.038 -4.047 -4.049 -4.057 -4.057
-4.067 -4.069 -4.117 -4.224 -4.346 -4.472 -4.615 -4.694 -4.717 -4.717 -4.725 -4.723
-4.729 -4.733 -4.738 -4.744 -4.750 -4.754 -4.753 -4.759 -4.763 -4.768 -4.771 -4.777
-4.784 -4.785 -4.789 -4.792 -4.796 -4.800 -4.809 -4.803 -4.811 -4.822 -4.828 -4.823
-4.830 -4.831 -4.835 -4.841 -4.848 -4.854 -4.857 -4.855 -4.864 -4.866 -4.867 -4.869
-4.877 -4.883 -4.888 -4.896 -4.899 -4.900 -4.903 -4.907 -4.914 -4.921 -4.920 -4.922
-4.930 -4.934 -4.942 -4.940 -4.942 -4.947 -4.954 -4.956 -4.959 -4.963 -4.965 -4.973
-4.977 -4.985 -4.986 -4.993 -4.997 -5.000 -5.008 -5.007 -5.013 -5.015 -5.020 -5.021
-5.022 -5.027 -5.039 -5.037 -5.042 -5.046 -5.045 -5.051 -5.059 -5.062 -5.067 -5.072
-5.074 -5.079 -5.080 -5.093 -5.095 -5.096 -5.097 -5.101 -5.107 -5.108 -5.118 -5.117
-5.121 -5.128 -5.135 -5.134 -5.138 -5.147 -5.153 -5.150 -5.156 -5.161 -5.162 -5.168
-5.291 -5.459 -5.635 -5.828 -6.045 -6.088 -6.096 -6.101 -6.110 -6.111 -6.112 -6.115
-6.124 -6.125 -6.133 -6.132 -6.143 -6.143 -6.148 -6.154 -6.153 -6.163 -6.169 -6.172
-6.171 -6.173 -6.176 -6.188 -6.193 -6.191 -6.199 -6.202 -6.207 -6.208 -6.217 -6.220
-6.220 -6.225 -6.224 -6.235 -6.235 -6.240 -6.246 -6.250 -6.257 -6.259 -6.257 -6.267
-6.266 -6.274 -6.273 -6.285 -6.286 -6.293 -6.291 -6.296 -6.303 -6.306 -6.314 -6.307
-6.318 -6.320 -6.331 -6.331 -6.336 -6.341 -6.343 -6.351 -6.352 -6.351 -6.362 -6.368
-6.373 -6.374 -6.376 -6.384 -6.385 -6.387 -6.391 -6.398 -6.400 -6.406 -6.405 -6.407
-6.416 -6.418 -6.426 -6.426 -6.427 -6.439 -6.441 -6.447 -6.459 -6.450 -6.460 -6.464
-6.466 -6.470 -6.474 -6.483 -6.478 -6.489 -6.487 -6.490 -6.500 -6.507 -6.506 -6.512
-6.517 -6.515 -6.522 -6.521 -6.532 -6.529 -6.875 -7.440 -8.220 -9.450 -12.567 -17.192
-21.127 -22.582 -25.416 -23.087 -26.033 -22.271 -22.653 -21.095 -22.992 -24.311 -21.808 -20.498
-24.133 -26.878 -21.480 -21.448 -28.394 -23.640 -25.912 -22.528 -25.640 -23.467 -24.189 -25.888
-21.326 -21.662 -22.583 -22.651 -21.024 -27.183 -20.524 -24.812 -24.762 -21.475 -24.975 -26.732
-24.244 -25.465 -23.620 -24.216 -21.230 -24.865 -22.419 -23.358 -23.718 -20.427 -25.953 -24.893
-21.356 -22.466 -26.331 -32.235 -22.825 -22.433 -24.368 -22.559 -28.009 -21.812 -21.627 -24.770
-23.077 -20.841 -23.437 -24.189 -22.623 -30.749 -21.976 -24.973 -20.910 -22.555 -22.736 -23.305
-28.597 -26.844 -24.477 -20.541 -23.651 -25.118 -22.267 -22.516 -21.266 -23.567 -25.852 -22.952
-24.306 -21.919 -25.250 -27.921 -23.030 -22.899 -23.050 -23.959 -22.872 -20.426 -21.866 -20.793
-20.907 -22.035 -24.957 -22.520 -22.397 -29.969 -22.364 -22.354 -21.730 -20.957 -20.901 -22.779
-29.713 -21.133 -20.658 -27.256 -20.500 -23.850 -22.931 -25.176 -21.598 -20.967 -24.540 -21.500
-21.009 -22.386 -24.012 -27.201 -20.364 -24.166 -23.867 -22.318 -21.559 -22.522 -23.311 -21.607
-26.765 -22.256 -21.042 -24.219 -21.175 -24.312 -22.020 -22.901 -20.488 -23.598 -27.584 -22.855
-22.689 -20.750 -20.971 -21.548 -21.230 -26.316 -22.378 -21.137 -24.123 -21.209 -23.240 -20.442
-22.137 -21.197 -26.515 -21.950 -27.909 -22.626 -24.544 -21.603 -26.760 -21.648 -27.267 -23.225
-22.801 -22.265 -21.310 -23.343 -21.873 -27.977 -20.925 -22.773 -23.084 -27.340 -20.806 -22.994
-25.780 -26.613 -23.671 -24.900 -26.913 -22.130 -22.539 -25.450 -25.629 -22.570 -22.131 -25.283
-21.558 -21.394 -19.849 -23.580 -23.249 -24.877 -24.051 -20.729 -22.682 -21.547 -23.283 -22.636
-24.037 -26.903 -20.269 -23.193 -22.707 -23.137 -28.754 -23.026 -21.350 -20.450 -24.004 -22.063
-20.456 -20.152 -23.708 -22.089 -23.316 -23.795 -20.210 -24.876 -20.565 -23.023 -22.274 -20.577
-20.268 -22.708 -23.054 -22.949 -20.831 -24.868 -22.664 -24.035 -26.975 -28.324 -20.465 -23.719
-22.728 -24.994 -21.825 -21.519 -21.998 -24.447 -22.875 -21.632 -21.835 -21.567 -23.389 -24.471
-22.860 -27.803 -23.033 -23.786 -20.456 -20.580 -20.565 -22.084 -21.098 -22.836 -20.343 -23.770
-22.395 -22.506 -20.810 -22.059 -22.444 -23.950 -21.947 -22.066 -25.671 -23.531 -27.377 -21.368
-21.037 -23.884 -25.948 -27.007 -28.458 -23.383 -22.705 -26.005 -20.841 -21.599 -23.341 -23.277
-21.737 -20.295 -21.150 -23.326 -20.695 -22.083 -22.858 -25.155 -22.509 -24.411 -31.204 -24.849
-23.468 -22.842 -20.918 -27.341 -30.568 -25.452 -24.051 -22.348 -21.568 -22.033 -27.565 -21.930
-21.266 -23.013 -20.620 -22.941 -22.602 -23.308 -21.744 -23.415 -23.099 -21.408 -24.575 -22.430
-23.104 -23.127 -22.385 -23.352 -21.879 -20.210 -22.378 -27.487 -25.047 -20.760 -23.926 -26.694
-21.171 -21.030 -20.931 -21.452 -25.811 -22.691 -20.985 -24.770 -21.820 -21.254 -23.964 -23.840
-21.324 -23.051 -24.235 -21.593 -22.344 -24.347 -22.717 -21.054 -25.006 -23.547 -22.987 -28.188
-25.485 -22.399 -21.980 -22.359 -21.540 -27.205 -21.546 -21.579 -20.954 -23.100 -22.757 -22.958
-33.410 -22.023 -23.064 -23.570 -27.664 -24.201 -23.374 -25.090 -23.951 -21.084 -25.154 -24.132
-22.659 -27.929 -23.871 -22.313 -22.296 -24.052 -21.596 -22.194 -23.775 -22.894 -21.421 -19.868
-36.436 -25.663 -22.064 -22.698 -26.172 -22.571 -23.359 -26.675 -24.155 -24.568 -20.943 -26.176
-20.443 -24.929 -21.489 -21.260 -23.288 -21.941 -20.367 -27.738 -24.475 -21.216 -21.718 -21.776
-22.170 -23.904 -20.302 -23.106 -26.726 -22.879 -22.507 -21.500 -21.198 -24.234 -21.043 -22.510
-20.424 -24.594 -24.282 -28.203 -34.885 -23.890 -23.081 -22.236 -23.354 -21.508 -22.069 -21.450
-20.744 -20.616 -25.513 -27.070 -22.298 -24.426 -28.785 -19.888 -22.309 -19.139 -20.972 -21.205
-22.020 -24.750 -23.760 -22.261 -21.896 -22.001 -24.846 -29.170 -25.369 -23.618 -25.576 -21.763
-21.015 -26.732 -21.679 -21.891 -21.000 -21.487 -21.913 -24.873 -26.105 -24.878 -23.956 -24.851
-24.998 -26.540 -23.892 -25.605 -24.243 -21.630 -22.109 -26.604 -24.602 -24.998 -23.361 -20.006
-25.597 -25.691 -23.569 -27.960 -24.005 -21.592 -22.101 -21.687 -25.358 -23.623 -22.113 -25.696
-21.295 -21.841 -21.564 -23.956 -23.121 -22.514 -22.743 -27.485 -31.165 -20.776 -29.132 -22.517
-23.027 -21.344 -25.499 -22.170 -22.332 -22.711 -23.882 -21.474 -21.907 -20.584 -28.166 -22.835
-28.435 -32.229 -27.445 -28.098 -22.463 -26.723 -20.155 -24.268 -22.287 -21.143 -29.229 -21.724
-25.049 -20.931 -28.165 -25.354 -24.206 -21.180 -24.371 -23.584 -20.033 -22.601 -21.305 -26.219
-23.859 -20.393 -22.605 -24.626 -21.505 -21.906 -23.603 -21.733 -24.253 -26.436 -20.775 -22.829
-24.475 -23.426 -21.404 -23.414 -24.765 -21.735 -21.464 -22.739 -24.190 -32.011 -23.683 -21.137
